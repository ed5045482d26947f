# stitcher

Joins stack fragments across queues, timers and callbacks, to show the chain of requests that led to a failing task.
