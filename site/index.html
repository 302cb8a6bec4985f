<!doctype html>
<html lang="en">
<head>
  <meta charset="utf-8">
  <meta name="viewport" content="width=device-width, initial-scale=1">
  <title>Seven Handfuls of Flour</title>
  <meta name="description" content="A bread recipe, passed down by hand and sung as a round.">
  <meta name="theme-color" content="#0b0913">
  <link rel="icon" href="/icon.svg">
  %SCRIPTS%
  %STYLES%
</head>
<body></body>
</html>
