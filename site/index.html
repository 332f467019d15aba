<!doctype html>
<html lang="en">
<head>
  <meta charset="utf-8">
  <meta name="viewport" content="width=device-width, initial-scale=1">
  <title>Apple Picking Tally</title>
  <meta name="description" content="A daily tally of bins and hours that shares team bins, pays block rates and tops pickers up to the hourly floor.">
  <link rel="icon" href="/icon.svg">
  %SCRIPTS%
  %STYLES%
</head>
<body></body>
</html>
