<!doctype html>
<html lang="en" class="light">
<head>
  <meta charset="utf-8">
  <meta name="viewport" content="width=device-width, initial-scale=1">
  <meta name="description" content="Thirty ordinary steps, and the llama sat down. Trim the morning to the few that offended her.">
  <link rel="icon" href="data:image/svg+xml,%3Csvg xmlns=%27http://www.w3.org/2000/svg%27 viewBox=%270 0 16 16%27%3E%3Ctext y=%2714%27 font-size=%2714%27%3E🦙%3C/text%3E%3C/svg%3E">
  <title>Why the Llama Sat</title>
  %SCRIPTS%
  %STYLES%
</head>
<body></body>
</html>
