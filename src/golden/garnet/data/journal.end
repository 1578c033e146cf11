
2912280159 5391 177 1 15
