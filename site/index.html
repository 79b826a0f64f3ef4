<!doctype html>
<html lang="en">
<head>
  <meta charset="utf-8">
  <meta name="viewport" content="width=device-width, initial-scale=1">
  <title>The Card Weaver’s Draft</title>
  <meta name="description" content="A logic puzzle. Recover a card-woven belt’s threading and turning plan from its surviving stitches.">
  %SCRIPTS%
  %STYLES%
</head>
<body></body>
</html>
