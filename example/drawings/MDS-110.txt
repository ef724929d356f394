This stands in for MDS-110, revision A.
