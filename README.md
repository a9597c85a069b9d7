# Spot checks before import

An HTTP service that accepts or rejects outsourced data entry by inspecting samples of it.
