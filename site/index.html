<!doctype html>
<html lang="en">
<head>
  <meta charset="utf-8">
  <meta name="viewport" content="width=device-width, initial-scale=1">
  <title>The Village Under Thrust</title>
  <meta name="description" content="Fire a starship's engine between harvests and weddings, because every burn tilts the village inside it.">
  %SCRIPTS%
  %STYLES%
</head>
<body></body>
</html>
