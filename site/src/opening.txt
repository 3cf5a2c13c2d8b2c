~~~~~~~csccsscssssssssscssscssscscssscssssscscsssssscscccsscssscsssccscsss~~~~~~
~~~~~~cssscssccssscccsssssscscsssscssscsssssscsccsssssssscscsscssccssscsss~~~~~~
~~~~~~sccsscssscssccsssssssssccscssccsssscsssscssssssscsssscsssssssscsssscs~~~~~
~~~~~ccccssscsssssscscssssssssssssssccsssssssccssscssssssccsssssssssssssccs~~~~~
~~~~~cssscscssssssscsccssssssssssscssssssscscssscssccssccsssscssssssscssccsc~~~~
~~~~scssscsscssccssssscscssssscscssssscscssssscssssssccscsccscsssscssssscsss~~~~
~~~~sscscsssssssssccscsccssssscsscssccscscsscsssssscscscssssccsssssscsccscsss~~~
~~~scsssscccssccssssssccscsssssccssssssscsssssscsssscssssssssccsscscssscsccsc~~~
~~~~cssssscsscsssscssssssssssscssssccccsssssscssssscscscscsccsccssssssscssscc~~~
~~~scsssssssssssscscccsssssccsssssssspcscsssscscscsscscssssssssssssscssssscss~~~
~~~ssssscsscccssssssccsssscscssccsssspfspp.pscssss..scssscscscsscsccssscssccsc~~
~~ssssscsssscsscsssscssssscss.csfsss.pppfffspfffpppccscssssccssssssssssssscscs~~
~~ccscssscsssssscsssssssssccss.cpppffpp.p.p.ppfffpffscsssssccsssssssscsssssssss~
~~ssscsssscsscssccssssssssssfppsfpfffpfffppffppppppffsssscssscsssscsccsscssssc~~
~~cscssssscscccsccsssssssssppppppfpfpfpppppfpffppfffppssssscscssscscscssccssscs~
~ssssssssscccssssssssssssssppfpppfppffpppp.ppffpffpppppssscssssscssssssssssscss~
~~sscssssscsssssscsssssss.pfppfpffffpf.ppf..pcfppppfpfpfsscscsccssssssssssssccs~
~scsscsssssscssccccccscs...ffpppfpp.fp.p........fpffffpscscscscsssssscssssssssc~
~scsscssscssssssscsscsscsfffpfppff...pxxx.......fppppffppfcsscccscsssssssssssscc
~sccscsscsssscsssscssscsppppppf...xx33z33.z..f.fpfpfpffpscscsssscssscccccsccsss~
~cscsssccssccssssscssscsfpfpffp.xx3333A3z33zzz..spfppffpppscsscsccssssssssscssss
~sscsssssccscssscsssccp.fpppp..xD333333EE33zzzz...fppppppfscssscccscssssccssscs~
~sscssscccsssssscscsss.ppfpfpfxDDDDDDEEE3ED300zzz...fppfppfsssscsssssscccsssscss
~sscscsscssscscscccssppppfppppx3EDD3EEEE0EFFFEEzz..fpppppppscscsscscsccssccssss~
~cssscscsscsscssscsss.pppfffxxC3EFEEFEE00C00FF0FEz..ppppfpppsssssscsscsssscssccc
~scssscssssssssccssf..fpppffEEDEDEEEEEFE00EEFF0F1z..pppfpppp.sscsccssssssscscss~
~sssscscsccscssssssss.pppf.pDEECEEEGG00000F0GFFFFE1...ffppff.scscsssssssssccsscs
~ssssscssscsssssscss.ppppfxDEEEEEGGE2G00F000GGG0zH11..fpfpff.cssssscssssssscccs~
~sssscsssssssscsssss.ppffpxDEDEDDGzF3300112G21G0zzG11..pppp.p.csccsscssssssscssc
~sscsssssscsssssssspcppfpLxMEDFDGzL2320z2122110zzGH1..ppfpf.ssssssssccssccsssss~
~ccsssssccscssssscc...spp.3xFDFDxG2L222223000100GGHH1.sfffpfppssscssssscscssscsc
~sssscsscscsscsssspffppfp3xxEFELLz2222222020111GGGGG1...ppppppssccscccsssssssss~
~scscssscscsssssss.p.fpf.L.EEFELLx222202220211222GGGH1..pppppppssssscsssssccssss
~cssssscscssssscss..fpp...DDFFFxLx2222G22211120221zH11.ppppfppcsscsccsssscsscss~
~csscsssscccsscscsc..pf..3DDGDFFLzz3123ABBB11122001HHH....fffppssscsscssscsssssc
~sssssscscsssssccpsp..p.L3DFFFDxzz2221AA0BBA112211z.H....ffpfp.sscccsscssscssss~
~~sssscssscsssssssfppppf.LDFFFDDLz.32B1AAA3B011111z.H..pfppfffppscsscscssccscsc~
~sssssscsccssssssscppp.f33DFFDDDL.z2B3BABAABAC0110.1....pp.ppf.sccsccsscsccsssc~
~~csscsssscssscccssc..pp.33DFDDDD.zz12BBCBB002..20.......ppffp.sssscssscssscsss~
~~sccsccscsscscsssspfppp.LABEEDEyMzL1FB11BB020.10...H...fppppssscssssssssscssc~~
~~sscssssssccssssssc.fpfp.A.BEEBy..M.z111BBA02A2..1.Ipp..pppppsccscsscsssssssss~
~~ccssssccsscsscsssspppppLADCEEyxMMM..y.B10yy0K..CIIf.....fpscscssssccssccsssc~~
~~~cscscscssccscsccs.pppffLCCCCCxx.MyMyyy.00y....ICI.pH..pppsssscsssssscscsssc~~
~~ccsscsssssssscscsspfppp.LDDCCCx.MMyyyyyyyyy..IJIC...H...ffpsssssscssccsccssc~~
~~~cssscssscssssscsc.pppfffLDDCCCyyyyyyyyyyy...JIICAK.H..pfppcssscscscssccsscs~~
~~~sscssssccssscsscss.ppf...xDxCIyyyyMyyyyyIJJJIIKAK...pppfsscssssssssssscsss~~~
~~~~sscscsssssscssscsc.fpfpfx.CxyIIyMMMyyy..HIHIACAApH..f.pssssssssssscssssss~~~
~~~~ccsssssssscssscss...pppp.LCxIIIIJJ.yJHHHHHHCC..JH..pff.cscssssssssccscss~~~~
~~~~ssscscssssssssssssc..pfpp.L.CIIIJJJJJJHCHHHCAA.H...fffpsscsscsssscsssscss~~~
~~~~scscssscssssssssssspppppf.JL..CMDIIILHCHHCCA.IH...ppscssscssssssssscssss~~~~
~~~~~ssscsssssscsssscscsfppfpp.AL..CMMMMHHLLLLCA.H....fp.pscsscsccscscssssss~~~~
~~~~~sssssscsscscsssssccpffppp.AKKLpDCMMCMMCALJI.....ppf.ssscsssssssscssscs~~~~~
~~~~~~scccsssssssscsssss..pfpppsp.BKKKCCCCAMJJ...p..ff.f.csccssssscsscssssc~~~~~
~~~~~~cssssccscssscssssc.sppppp..p..AKKKKJJ..........fp.sscssssssscccsssss~~~~~~
~~~~~~~scscsssssssssscscsssppf.pp..................fppf.ssscscsscscssssscs~~~~~~
~~~~~~~ccsssscssscsssscssssppfp...................pfpppcssscssscscssssscs~~~~~~~
~~~~~~~~~cssssscsssscssscsssspfp.c...p......f...pppppfpsccccsssssscsssss~~~~~~~~
~~~~~~~~~ssssccccccscsssssssp.ppppp.s.p....f..fppffp.sssscsscsssccscsss~~~~~~~~~
~~~~~~~~~~ccscsssssssssscsscssspf.p.pppf.fpppspfppp...sccsscsssssssssss~~~~~~~~~
~~~~~~~~~~cscccscsscsssssccsscfps.cpsppfpfpf.ss..s.csssccssccscsscsccs~~~~~~~~~~
~~~~~~~~~~~~ssssssssscscsssccssspcsccfpfsppp..fp..ssssccssssccscsssss~~~~~~~~~~~
~~~~~~~~~~~~cssccssscssssscsssscssssscsssscscsssssscscsssssscscssscs~~~~~~~~~~~~
~~~~~~~~~~~~~~sccsscsccssssssscsssssssssscsssccsssccccsssscsssscscs~~~~~~~~~~~~~
~~~~~~~~~~~~~~scscsccsscsssssssssssssssccsssscsssscssssscscsssssss~~~~~~~~~~~~~~
~~~~~~~~~~~~~~~~sssscscscssscsscssscssssscsssccscssscssssssscssss~~~~~~~~~~~~~~~
~~~~~~~~~~~~~~~~~scssccsscsscssccsssssssscscsscsscsscssscsscsss~~~~~~~~~~~~~~~~~
~~~~~~~~~~~~~~~~~~~ssssccsscsssscccscscssscsssssssssssssssssss~~~~~~~~~~~~~~~~~~
~~~~~~~~~~~~~~~~~~~~ssssssssccscsssscssssssssscscsssscscsssc~~~~~~~~~~~~~~~~~~~~
~~~~~~~~~~~~~~~~~~~~~~ccsssccssssscssscccsssssssssccsssccss~~~~~~~~~~~~~~~~~~~~~
~~~~~~~~~~~~~~~~~~~~~~~~ccssssssssssssscsscssssssssssscs~~~~~~~~~~~~~~~~~~~~~~~~
~~~~~~~~~~~~~~~~~~~~~~~~~~~~ssccsssscccssssscssscssss~~~~~~~~~~~~~~~~~~~~~~~~~~~
~~~~~~~~~~~~~~~~~~~~~~~~~~~~~~~~ssccsssscccscsss~~~~~~~~~~~~~~~~~~~~~~~~~~~~~~~~
