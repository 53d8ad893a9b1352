# Orders validated along chains

A simulator of tile orders that commit along chains of replicas, as SPEC.md describes.
