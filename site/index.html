<!doctype html>
<html lang="en">
<head>
  <meta charset="utf-8">
  <meta name="viewport" content="width=device-width, initial-scale=1">
  <meta name="description" content="Paint a baby’s nights, see which parent gets unbroken sleep, and find a fairer handover.">
  <meta name="theme-color" content="#0e1126">
  <link rel="icon" href="/icon.svg">
  <title>Sharing the Night Shift</title>
  %SCRIPTS%
  %STYLES%
</head>
<body></body>
</html>
