<!doctype html>
<html lang="en">
<head>
  <meta charset="utf-8">
  <meta name="viewport" content="width=device-width, initial-scale=1">
  <title>Leapfrog Around the Octave</title>
  <meta name="description" content="Children vault over one another around a globe of twelve pitches, and a short list of leaps unfolds into a long chord journey.">
  <link rel="icon" href="icon.svg">
  %SCRIPTS%
  %STYLES%
</head>
<body></body>
</html>
