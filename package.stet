stet 56 sha384:658c0ceddce032c2ec93ad0d6c2df790ca35b82e3f3ce2910de0543e517042ed50e513aa28f6096ac7d51be6bb79e9c1

// The sites that the page may load from or send to. It checks each address against this as it runs (stet doc NEEDS, Pages).
limits site
  may connect to self
  // The stage and its art aren't listed, so they see the camera's ride but no other state.
  only site/src/app, site/src/dock, site/src/timeline, site/src/sidebar, site/src/quest_card, site/src/album, site/src/field_notes, site/src/play, site/src/playback may use site/src/play.stet, site/src/playback.stet, site/src/note_keeping.stet
  // The controls move the clock through playback, which stops it first.
  only site/src/playback may use site/src/play.seek

ui site/
