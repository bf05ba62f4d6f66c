.hours { white-space: nowrap }
