.onward { margin-left: auto }
