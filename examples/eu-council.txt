# Roughly the people of each state
Germany 83445001
France 68401997
Italy 58989749
Spain 48610458
Poland 36620970
Romania 19064409
Netherlands 17942942
Belgium 11832049
Czechia 10900555
Portugal 10639726
Sweden 10551707
Greece 10397193
Hungary 9584627
Austria 9158750
Bulgaria 6445481
Denmark 5961249
Finland 5603851
Slovakia 5424687
Ireland 5343805
Croatia 3861967
Lithuania 2885891
Slovenia 2123949
Latvia 1871882
Estonia 1374687
Cyprus 933505
Luxembourg 672050
Malta 563443
