<!doctype html>
<html lang="en">
<head>
  <meta charset="utf-8">
  <meta name="viewport" content="width=device-width, initial-scale=1">
  <meta name="description" content="Guide living fig roots across a gorge, over generations, until a village can walk over.">
  <title>The Bridge We Grew</title>
  %SCRIPTS%
  %STYLES%
</head>
<body></body>
</html>
