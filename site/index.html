<!doctype html>
<html lang="en">
<head>
  <meta charset="utf-8">
  <meta name="viewport" content="width=device-width, initial-scale=1">
  <title>Fewest Bottles on the Cart</title>
  <meta name="description" content="Narrow a cleaning catalog to the smallest kit that safely handles every surface in a building.">
  <link rel="icon" href="icon.svg">
  %SCRIPTS%
  %STYLES%
</head>
<body></body>
</html>
