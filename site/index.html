<!doctype html>
<html lang="en">
<head>
  <meta charset="utf-8">
  <meta name="viewport" content="width=device-width, initial-scale=1">
  <title>Subnets in Your Head</title>
  <meta name="description" content="A subnetting drill that examines each wrong answer bit by bit, and breaks up only the step that went wrong.">
  <link rel="icon" href="/icon.svg">
  %SCRIPTS%
  %STYLES%
</head>
<body></body>
</html>
