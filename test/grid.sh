#!/bin/sh
# No claim is about speed, and a search that stopped skipping the far parts of the tree would still
# be right. But it would run far past this limit, where a good run takes about half a minute.
exec sh bench/run.sh grid 150
