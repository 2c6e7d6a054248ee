.value { margin-right: auto; padding-right: 0.75rem }
