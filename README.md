# Truly Separate Backup Lines

An HTTP service on Postgres that finds a main and a backup circuit for a business, with no duct, building entrance or exchange in common.
