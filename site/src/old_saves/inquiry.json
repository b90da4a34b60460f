{"seed":1453,"moves":[{"order":["sharkish","tides"]},"take_credit","carry_on",{"order":["timid","surface"]},"take_credit","carry_on",{"order":["bold","tides"]},{"blame":["surface","swallow"]},"carry_on",{"order":["sharkish","food"]},{"give_credit":"defense"},"carry_on",{"order":["bold","surface"]},{"blame":["tides","gild"]},"carry_on",{"order":["sharkish","treasury"]},{"give_credit":"defense"},"carry_on",{"order":["sharkish","defense"]},{"give_credit":"treasury"},"carry_on",{"order":["timid","food"]},{"blame":["treasury","gild"]},"carry_on",{"order":["timid","defense"]},"take_credit","carry_on",{"blame":["surface","swallow"]},"carry_on",{"order":["sharkish","surface"]},"take_credit","carry_on",{"order":["timid","treasury"]},{"give_credit":"treasury"},"carry_on",{"blame":["treasury","gild"]},"carry_on",{"order":["bold","tides"]},{"give_credit":"tides"},"carry_on",{"blame":["surface","spit"]},"carry_on",{"order":["bold","surface"]},"take_credit","carry_on",{"order":["sharkish","surface"]},{"give_credit":"defense"},"carry_on",{"blame":["treasury","spit"]},"carry_on",{"order":["bold","tides"]},{"give_credit":"surface"},"carry_on",{"blame":["food","swallow"]},"carry_on",{"order":["sharkish","defense"]},{"give_credit":"defense"},"carry_on","take_blame","carry_on",{"order":["sharkish","defense"]},{"give_credit":"food"},"carry_on",{"blame":["food","spit"]},"carry_on",{"order":["bold","treasury"]},{"give_credit":"surface"},"carry_on",{"blame":["tides","spit"]}],"longest":17}
