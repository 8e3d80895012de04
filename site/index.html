<!doctype html>
<html lang="en">
<head>
  <meta charset="utf-8">
  <meta name="viewport" content="width=device-width, initial-scale=1">
  <title>The Household Robot Catalog</title>
  <meta name="description" content="Tick chores and swap parts to grow a little robot, with its portrait, an exploded view and a parts list.">
  <link rel="icon" href="icon.svg">
  %SCRIPTS%
  %STYLES%
</head>
<body></body>
</html>
