{"seed":0,"moves":[{"order":["timid","food"]},{"blame":["defense","swallow"]},"carry_on",{"order":["timid","surface"]},"take_credit",{"xray":2},"carry_on",{"order":["bold","defense"]},"take_credit",{"floss":"surface"},"carry_on",{"order":["sharkish","surface"]},{"give_credit":"tides"},{"xray":4},"carry_on",{"blame":["defense","spit"]},{"confess":4},{"blame":["defense","spit"]},"carry_on",{"order":["sharkish","food"]},"take_credit",{"xray":3},"carry_on",{"order":["sharkish","surface"]},{"give_credit":"tides"},{"cap":{"post":"defense","number":1}},"carry_on",{"order":["timid","treasury"]},{"give_credit":"defense"},{"floss":"defense"},"carry_on",{"order":["timid","treasury"]},"take_credit",{"floss":"surface"},"carry_on",{"blame":["tides","spit"]},{"floss":"treasury"},"carry_on",{"order":["timid","food"]},{"give_credit":"food"},"carry_on",{"blame":["food","spit"]},{"floss":"defense"},"carry_on",{"order":["sharkish","treasury"]},{"give_credit":"tides"},"carry_on",{"blame":["tides","spit"]},{"xray":10},"carry_on",{"order":["bold","treasury"]},"take_credit","carry_on",{"order":["timid","treasury"]},"take_credit",{"xray":11},"carry_on",{"blame":["treasury","gild"]},{"confess":11},{"blame":["treasury","swallow"]},{"xray":12},{"confess":12},{"blame":["treasury","gild"]}],"longest":0}
