
1529875790 8223 16 2 4592
