<!doctype html>
<html lang="en">
<head>
  <meta charset="utf-8">
  <meta name="viewport" content="width=device-width, initial-scale=1">
  <title>The Week’s Blanket Fort</title>
  <meta name="description" content="See your week as blankets on a living room floor, each as big as the hours it takes.">
  %SCRIPTS%
  %STYLES%
</head>
<body></body>
</html>
