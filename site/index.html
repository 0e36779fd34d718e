<!doctype html>
<html lang="en">
<head>
  <meta charset="utf-8">
  <meta name="viewport" content="width=device-width, initial-scale=1">
  <title>Beam Section Sketcher</title>
  <meta name="description" content="Paint a cross section, see how it bends, and find the metal that it can do without.">
  %SCRIPTS%
  %STYLES%
</head>
<body></body>
</html>
