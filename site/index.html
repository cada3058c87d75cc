<!doctype html>
<html lang="en">
<head>
  <meta charset="utf-8">
  <meta name="viewport" content="width=device-width, initial-scale=1">
  <title>Cooling With Outside Air</title>
  <meta name="description" content="Find when a data center can be cooled by outside air and evaporation, with its chillers off.">
  %SCRIPTS%
  %STYLES%
</head>
<body></body>
</html>
