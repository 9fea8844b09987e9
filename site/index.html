<!doctype html>
<html lang="en">
<head>
  <meta charset="utf-8">
  <meta name="viewport" content="width=device-width, initial-scale=1">
  <title>A Tune off the Railings</title>
  <meta name="description" content="Throw one ball into a windy courtyard of tuned iron railings, and make its ricochets play a melody.">
  <link rel="icon" href="/icon.svg">
  %SCRIPTS%
  %STYLES%
</head>
<body></body>
</html>
