<!doctype html>
<html lang="en">
<head>
  <meta charset="utf-8">
  <meta name="viewport" content="width=device-width, initial-scale=1">
  <title>Fitting Verses to Tunes</title>
  <meta name="description" content="Fit every verse of a song to one tune, hear how it sits, and print the sheet.">
  %SCRIPTS%
  %STYLES%
</head>
<body></body>
</html>
