@import "stet/look";

@palette { color: #c4452d; gray: warm }
