<!doctype html>
<html lang="en">
<head>
  <meta charset="utf-8">
  <meta name="viewport" content="width=device-width, initial-scale=1">
  <title>The Shadow Parade</title>
  <meta name="description" content="A town files past a lamp, with shadows as tall as its incomes.">
  %SCRIPTS%
  %STYLES%
</head>
<body></body>
</html>
