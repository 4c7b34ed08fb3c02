ncols 10
nrows 7
xllcorner 512000
yllcorner 5803000
cellsize 10
NODATA_value -9999
5.60 5.59 5.58 5.57 5.56 5.55 5.54 5.53 5.52 5.51
5.55 5.54 5.53 5.52 5.51 5.50 5.49 5.48 5.47 5.46
5.50 5.49 5.48 5.47 5.46 5.45 5.44 5.43 5.42 5.41
5.45 5.44 5.43 5.42 5.41 5.40 5.39 5.38 5.37 5.36
5.40 5.39 5.38 5.37 5.36 5.35 5.34 5.33 5.32 5.31
5.35 5.34 5.33 5.32 5.31 5.30 5.29 5.28 5.27 5.26
5.30 5.29 5.28 5.27 5.26 5.25 5.24 5.23 5.22 5.21
