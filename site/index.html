<!doctype html>
<html lang="en">
<head>
  <meta charset="utf-8">
  <meta name="viewport" content="width=device-width, initial-scale=1">
  <title>While the Varnish Dries</title>
  <link rel="icon" href="/pictures/harbor.svg">
  %SCRIPTS%
  %STYLES%
</head>
<body></body>
</html>
