<!doctype html>
<html lang="en-GB">
<head>
  <meta charset="utf-8">
  <meta name="viewport" content="width=device-width, initial-scale=1">
  <meta name="description" content="Plan a hall's heating on a timeline, and squeeze it into the few switch times that an old timer holds.">
  <title>Warming the Village Hall</title>
  %SCRIPTS%
  %STYLES%
</head>
<body></body>
</html>
