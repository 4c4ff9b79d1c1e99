<!doctype html>
<html lang="en">
<head>
  <meta charset="utf-8">
  <meta name="viewport" content="width=device-width, initial-scale=1">
  <title>The Widest Sheepfold</title>
  <meta name="description" content="Turn a few crooked lengths of wall to enclose the most grazing, and keep the bog outside.">
  <link rel="icon" href="/icon.svg">
  %SCRIPTS%
  %STYLES%
</head>
<body></body>
</html>
