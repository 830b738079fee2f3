<!doctype html>
<html lang="en">
<head>
  <meta charset="utf-8">
  <meta name="viewport" content="width=device-width, initial-scale=1">
  <title>Is Guessing Worth It?</title>
  <meta name="description" content="Find how many doubtful questions to attempt under negative marking, for the best chance of clearing the cutoff.">
  %SCRIPTS%
  %STYLES%
</head>
<body></body>
</html>
