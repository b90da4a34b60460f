{"seed":1450,"moves":[{"order":["timid","defense"]},{"blame":["defense","gild"]},"carry_on",{"order":["timid","food"]},{"blame":["food","spit"]},"carry_on",{"order":["timid","treasury"]},{"blame":["food","spit"]},"carry_on",{"order":["bold","tides"]},{"blame":["surface","swallow"]},"carry_on",{"order":["bold","treasury"]},{"give_credit":"tides"},"carry_on",{"order":["sharkish","tides"]},"take_credit","carry_on",{"order":["timid","defense"]},{"blame":["defense","gild"]},"carry_on",{"order":["bold","tides"]},{"give_credit":"treasury"},"carry_on",{"blame":["surface","gild"]},"carry_on",{"order":["timid","food"]},{"blame":["treasury","spit"]},"carry_on",{"order":["sharkish","surface"]},"take_credit","carry_on",{"order":["sharkish","tides"]},{"give_credit":"defense"},"carry_on",{"order":["timid","defense"]},"take_credit","carry_on",{"blame":["treasury","swallow"]},"carry_on",{"order":["sharkish","defense"]},"take_credit","carry_on",{"order":["sharkish","surface"]},{"give_credit":"food"},"carry_on",{"order":["bold","treasury"]},{"give_credit":"tides"},"carry_on",{"order":["sharkish","treasury"]},{"give_credit":"defense"},"carry_on",{"blame":["food","spit"]},"carry_on",{"order":["timid","food"]},{"blame":["surface","spit"]},"carry_on",{"blame":["food","spit"]},"carry_on",{"order":["bold","tides"]},{"give_credit":"surface"},"carry_on",{"blame":["treasury","swallow"]},"carry_on",{"order":["sharkish","surface"]},"take_credit","carry_on",{"order":["bold","tides"]},{"give_credit":"food"},"carry_on",{"order":["bold","tides"]},{"give_credit":"treasury"},"carry_on",{"order":["sharkish","treasury"]},"take_credit","carry_on","take_blame","carry_on",{"order":["timid","defense"]},{"give_credit":"food"},"carry_on",{"order":["timid","surface"]},"take_credit","carry_on",{"order":["bold","treasury"]},"take_credit","carry_on",{"order":["timid","treasury"]},"take_credit","carry_on",{"order":["sharkish","defense"]},"take_credit","carry_on",{"order":["bold","surface"]},{"give_credit":"defense"},"carry_on",{"order":["bold","tides"]},"take_credit","carry_on",{"blame":["food","swallow"]},"carry_on",{"order":["bold","defense"]},"take_credit","carry_on",{"blame":["surface","spit"]}],"longest":17}
