<!doctype html>
<html lang="en">
<head>
  <meta charset="utf-8">
  <meta name="viewport" content="width=device-width, initial-scale=1">
  <title>Reaching for a Foothold</title>
  <meta name="description" content="Step through two inverse kinematics methods as they bend a robot's leg toward a target, and see what stalls them.">
  %SCRIPTS%
  %STYLES%
</head>
<body></body>
</html>
