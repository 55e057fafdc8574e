# Updating Down the Valley

A UDP firmware server for irrigation controllers that relay for one another.
