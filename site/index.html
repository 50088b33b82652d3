<!doctype html>
<html lang="en">
<head>
  <meta charset="utf-8">
  <meta name="viewport" content="width=device-width, initial-scale=1">
  <meta name="description" content="Explore a floating market with a camera that can only ride on things.">
  <title>Follow the Noodle Bowl</title>
  %SCRIPTS%
  %STYLES%
</head>
<body></body>
</html>
