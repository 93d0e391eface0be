# A newsroom's grocery index

An HTTP service that turns reporters' shelf prices into a chained cost-of-living index.
