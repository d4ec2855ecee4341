<!doctype html>
<html lang="en">
<head>
  <meta charset="utf-8">
  <meta name="viewport" content="width=device-width, initial-scale=1">
  <title>Breeding Good Neighbors</title>
  <meta name="description" content="Breed quail for the effect they have on their companions.">
  %SCRIPTS%
  %STYLES%
</head>
<body></body>
</html>
