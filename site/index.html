<!doctype html>
<html lang="en">
<head>
  <meta charset="utf-8">
  <meta name="viewport" content="width=device-width, initial-scale=1">
  <meta name="description" content="Squeeze a lumpy mattress into an implausibly small box, with one button.">
  <meta name="theme-color" content="#14262e">
  <link rel="icon" href="/icon.svg">
  <title>Mattress in a Box</title>
  %SCRIPTS%
  %STYLES%
</head>
<body></body>
</html>
