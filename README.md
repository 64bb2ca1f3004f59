# Reel Defect Position Aligner

A TCP server that turns defect reports from scanners along a paper line into positions on the finished reel.
