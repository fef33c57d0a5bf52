# Blend Recipe Vault

An HTTP service on Postgres that keeps versioned secret tea blend recipes, and gives floor staff only the weighing steps for their batch.
