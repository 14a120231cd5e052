# Tender price final adjustment

An HTTP service that spreads a last-minute change in a construction bid across its unit rates.
