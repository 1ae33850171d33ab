.sum { white-space: nowrap }
