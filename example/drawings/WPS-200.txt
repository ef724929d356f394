This stands in for WPS-200, revision A.
