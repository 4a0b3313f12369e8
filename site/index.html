<!doctype html>
<html lang="en">
<head>
  <meta charset="utf-8">
  <meta name="viewport" content="width=device-width, initial-scale=1">
  <title>The Endless Pencil Puzzle</title>
  <meta name="description" content="A shading puzzle with no outer edge. Each district that you solve opens its neighbors, and turns into landscape.">
  <link rel="icon" href="/icon.svg">
  %SCRIPTS%
  %STYLES%
</head>
<body></body>
</html>
