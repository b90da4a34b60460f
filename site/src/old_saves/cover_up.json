{"seed":4000000001,"moves":[{"order":["timid","treasury"]},{"blame":["food","swallow"]},"carry_on",{"order":["sharkish","defense"]},{"give_credit":"surface"},"carry_on",{"order":["bold","defense"]},{"give_credit":"tides"},"carry_on",{"order":["timid","defense"]},"take_credit","carry_on",{"blame":["surface","spit"]},"carry_on",{"order":["sharkish","treasury"]},"take_credit","carry_on",{"blame":["tides","spit"]},"carry_on",{"order":["timid","food"]},{"blame":["defense","spit"]},"carry_on"],"longest":17}
