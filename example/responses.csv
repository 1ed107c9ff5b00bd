id,works,mode,fare,tokens,parking,minutes,comments
ann,yes,bus,2.50,,,35,
bo,yes,bike,,,no,,Too hilly
cy,no,,,,,,
