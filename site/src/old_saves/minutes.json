{"seed":1406,"moves":[{"order":["timid","surface"]},{"blame":["food","swallow"]},"carry_on",{"order":["timid","food"]},{"give_credit":"treasury"},"carry_on",{"order":["bold","tides"]},{"give_credit":"tides"},"carry_on",{"order":["timid","defense"]},"take_credit","carry_on",{"order":["sharkish","food"]},"take_credit","carry_on",{"blame":["tides","gild"]},"carry_on",{"order":["timid","treasury"]},"take_credit","carry_on",{"order":["timid","food"]},{"give_credit":"food"},"carry_on",{"blame":["defense","gild"]},"carry_on",{"order":["timid","tides"]},{"give_credit":"food"},"carry_on",{"order":["sharkish","food"]},"take_credit","carry_on",{"blame":["tides","swallow"]},"carry_on",{"order":["timid","surface"]},"take_credit","carry_on",{"order":["timid","treasury"]},{"blame":["treasury","gild"]},"carry_on",{"blame":["defense","spit"]},"carry_on",{"order":["timid","food"]},"take_credit","carry_on",{"order":["bold","surface"]},{"give_credit":"tides"},"carry_on",{"order":["bold","food"]},"take_credit","carry_on",{"blame":["tides","spit"]},"carry_on",{"order":["timid","defense"]},{"give_credit":"treasury"},"carry_on",{"order":["bold","defense"]},{"blame":["treasury","spit"]},"carry_on",{"blame":["surface","swallow"]},"carry_on",{"order":["bold","food"]},{"give_credit":"treasury"},"carry_on",{"order":["timid","food"]},{"give_credit":"food"},"carry_on",{"order":["timid","food"]},{"give_credit":"defense"},"carry_on",{"blame":["tides","spit"]},"carry_on",{"order":["sharkish","treasury"]},{"give_credit":"treasury"},"carry_on",{"blame":["food","spit"]}],"longest":0}
