<!doctype html>
<html lang="en" class="light">
<head>
  <meta charset="utf-8">
  <meta name="viewport" content="width=device-width, initial-scale=1">
  <title>Why the Llama Sat</title>
  %SCRIPTS%
  %STYLES%
</head>
<body></body>
</html>
