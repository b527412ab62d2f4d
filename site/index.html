<!doctype html>
<html lang="en">
<head>
  <meta charset="utf-8">
  <meta name="viewport" content="width=device-width, initial-scale=1">
  <title>The Scribe's Taut String</title>
  <meta name="description" content="Divide Sumerian fields exactly, with a clay tablet, a string and nothing to measure with.">
  <link rel="icon" href="/icon.svg">
  %SCRIPTS%
  %STYLES%
</head>
<body></body>
</html>
