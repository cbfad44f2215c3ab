<!doctype html>
<html lang="en">
<head>
  <meta charset="utf-8">
  <meta name="viewport" content="width=device-width, initial-scale=1">
  <meta name="description" content="Tumble a basket star down a current, catch sea fans, and feed until dawn.">
  <meta name="theme-color" content="#06122a">
  <title>Basket Star Adrift</title>
  %SCRIPTS%
  %STYLES%
</head>
<body></body>
</html>
