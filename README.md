# Doubling the Parts
A terminal program for giving a play's many roles to a few actors.
