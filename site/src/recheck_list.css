.applied { white-space: pre-line }
