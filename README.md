# Strips for One Cloth

An HTTP service that shares a kente order among a workshop's weavers, strip by strip.
