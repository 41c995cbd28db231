{"setup":{"required":["camera","sound"],"window":2000},"shot":"12A","takes":[{"label":{"shot":"12A","number":1},"setup":{"required":["camera","sound"],"window":2000},"stragglers":[],"opened":{"date":"2027-01-07T22:16:29.905Z","boot":"b","uptime":176884},"parts":[{"recorder":"camera","arrived":"2027-01-07T22:16:29.905Z","progress":{"state":{"stopped":0},"recorded":{"from":"2027-01-07T22:16:29.918Z","to":"2027-01-07T22:16:30.420Z"},"was_suspended":false}},{"recorder":"sound","arrived":"2027-01-07T22:16:31.424Z","progress":{"state":{"stopped":0},"recorded":{"from":"2027-01-07T22:16:31.426Z","to":"2027-01-07T22:16:32.428Z"},"was_suspended":false}}]},{"label":{"shot":"12A","number":2},"setup":{"required":["camera","sound"],"window":2000},"stragglers":[],"opened":{"date":"2027-01-07T22:16:32.430Z","boot":"b","uptime":179410},"parts":[{"recorder":"witness","arrived":"2027-01-07T22:16:32.430Z","progress":{"state":{"stopped":0},"recorded":{"from":"2027-01-07T22:16:32.431Z","to":"2027-01-07T22:16:36.433Z"},"was_suspended":false}},{"recorder":"camera","arrived":"2027-01-07T22:16:35.431Z","progress":{"state":{"stopped":0},"recorded":{"from":"2027-01-07T22:16:35.433Z","to":"2027-01-07T22:16:35.935Z"},"was_suspended":false}}]}]}
