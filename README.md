# Storefront assets

An HTTP asset store for frequent deploys. SPEC.md says what it's for.
