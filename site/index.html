<!doctype html>
<html lang="en">
<head>
  <meta charset="utf-8">
  <meta name="viewport" content="width=device-width, initial-scale=1">
  <title>Plates on a Lava Lake</title>
  <meta name="description" content="Drag the upwellings under a lava lake until its cracks match a sketch of yesterday's.">
  <meta name="theme-color" content="#0b0809">
  <link rel="icon" href="/icon.svg">
  %SCRIPTS%
  %STYLES%
</head>
<body></body>
</html>
