# declutter

Finds the projects in a heap of submissions, and removes the build output and downloaded packages
that the evidence says can be made again.
