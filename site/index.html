<!doctype html>
<html lang="en">
<head>
  <meta charset="utf-8">
  <meta name="viewport" content="width=device-width, initial-scale=1">
  <title>Mudballs in the Creek</title>
  <meta name="description" content="Lob twenty mudballs into a creek, and let the current build a muskrat an island.">
  %SCRIPTS%
  %STYLES%
</head>
<body></body>
</html>
