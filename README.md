# trimmer

Keeps the sensor chunks needed to replay the marked moments of a rescue robot trial.
