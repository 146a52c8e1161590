timestamp,event,user_id,anonymous_id,source
2025-03-03T03:55:06Z,visited,,d39,ads
2025-03-03T04:13:15Z,signed_up,u39,d39,
2025-03-03T10:25:26Z,visited,,d25,ads
2025-03-03T10:37:04Z,signed_up,u25,d25,
2025-03-03T10:42:39Z,read_docs,u25,d25,
2025-03-03T11:21:29Z,browsed_templates,u25,d25,
2025-03-03T14:09:30Z,visited,,d58,ads
2025-03-03T14:28:04Z,signed_up,u58,d58,
2025-03-03T14:42:00Z,browsed_templates,u58,d58,
2025-03-03T14:42:59Z,read_docs,u58,d58,
2025-03-03T20:26:59Z,visited,,d43,ads
2025-03-03T20:32:46Z,signed_up,u43,d43,
2025-03-03T20:46:09Z,visited,,d6,ads
2025-03-03T20:48:10Z,signed_up,u6,d6,
2025-03-03T21:29:30Z,browsed_templates,u6,d6,
2025-03-04T12:05:08Z,visited,,d60,ads
2025-03-04T12:21:54Z,signed_up,u60,d60,
2025-03-04T12:35:03Z,created_project,u60,d60,
2025-03-04T16:03:53Z,visited,,d22,ads
2025-03-04T16:07:24Z,signed_up,u22,d22,
2025-03-04T16:16:21Z,created_project,u22,d22,
2025-03-05T14:54:11Z,invited_friend,u60,d60,
2025-03-05T17:45:36Z,visited,,d30,ads
2025-03-05T18:03:11Z,signed_up,u30,d30,
2025-03-05T18:05:34Z,created_project,u30,d30,
2025-03-05T18:29:43Z,opened_team_settings,u30,d30,
2025-03-06T01:13:40Z,invited_friend,u22,d22,
2025-03-06T03:25:00Z,visited,,d49,newsletter
2025-03-06T03:26:46Z,signed_up,u49,d49,
2025-03-06T14:18:27Z,created_project,u49,d49,
2025-03-06T20:44:10Z,visited,,d38,ads
2025-03-06T20:52:48Z,signed_up,u38,d38,
2025-03-06T21:08:02Z,created_project,u38,d38,
2025-03-07T19:11:07Z,visited,,d51,newsletter
2025-03-07T19:27:01Z,signed_up,u51,d51,
2025-03-07T23:21:34Z,visited,,d40,ads
2025-03-07T23:26:46Z,signed_up,u40,d40,
2025-03-08T19:11:05Z,invited_friend,u38,d38,
2025-03-08T19:29:55Z,invited_friend,u49,d49,
2025-03-09T01:05:25Z,visited,,d23,ads
2025-03-09T07:10:05Z,visited,,d54,ads
2025-03-09T08:00:33Z,created_project,u40,d40,
2025-03-09T08:03:41Z,viewed_pricing,u40,d40,
2025-03-09T19:59:46Z,created_project,u51,d51,
2025-03-09T20:15:16Z,visited,,d24,ads
2025-03-09T20:20:45Z,signed_up,u24,d24,
2025-03-09T20:54:52Z,visited,,d59,newsletter
2025-03-10T08:44:38Z,visited,,d3,ads
2025-03-10T11:22:13Z,invited_friend,u51,d51,
2025-03-10T16:00:35Z,visited,,d53,newsletter
2025-03-10T16:08:13Z,signed_up,u53,d53,
2025-03-10T16:16:51Z,created_project,u53,d53,
2025-03-10T17:46:31Z,visited,,d26,ads
2025-03-10T17:50:05Z,signed_up,u26,d26,
2025-03-10T17:54:07Z,browsed_templates,u26,d26,
2025-03-10T23:11:57Z,invited_friend,u53,d53,
2025-03-10T23:37:49Z,visited,,d17,ads
2025-03-10T23:41:21Z,signed_up,u17,d17,
2025-03-11T00:03:14Z,created_project,u17,d17,
2025-03-11T01:06:06Z,opened_team_settings,u17,d17,
2025-03-11T01:24:24Z,viewed_pricing,u17,d17,
2025-03-11T06:26:45Z,created_project,u24,d24,
2025-03-11T06:46:54Z,opened_team_settings,u24,d24,
2025-03-11T07:32:05Z,visited,,d31,newsletter
2025-03-11T07:50:05Z,signed_up,u31,d31,
2025-03-11T08:34:22Z,read_docs,u31,d31,
2025-03-11T08:36:32Z,browsed_templates,u31,d31,
2025-03-11T11:01:12Z,visited,,d41,newsletter
2025-03-11T15:00:16Z,visited,,d50,ads
2025-03-11T15:04:50Z,signed_up,u50,d50,
2025-03-11T16:03:59Z,browsed_templates,u50,d50,
2025-03-11T16:18:35Z,visited,,d56,ads
2025-03-11T17:18:29Z,created_project,u58,d58,
2025-03-12T06:51:01Z,visited,,d34,newsletter
2025-03-12T07:02:46Z,signed_up,u34,d34,
2025-03-12T07:26:05Z,created_project,u34,d34,
2025-03-12T08:05:27Z,viewed_pricing,u34,d34,
2025-03-12T08:50:02Z,opened_team_settings,u34,d34,
2025-03-12T08:55:04Z,visited,,d19,ads
2025-03-12T09:06:40Z,signed_up,u19,d19,
2025-03-12T09:20:37Z,read_docs,u19,d19,
2025-03-12T14:01:07Z,visited,,d15,ads
2025-03-12T14:02:07Z,signed_up,u15,d15,
2025-03-12T14:31:32Z,created_project,u15,d15,
2025-03-13T16:50:36Z,visited,,d42,ads
2025-03-13T17:00:59Z,signed_up,u42,d42,
2025-03-13T17:57:13Z,browsed_templates,u42,d42,
2025-03-13T19:44:08Z,invited_friend,u15,d15,
2025-03-13T23:31:48Z,visited,,d1,newsletter
2025-03-13T23:48:41Z,signed_up,u1,d1,
2025-03-14T02:39:43Z,visited,,d29,ads
2025-03-14T02:59:11Z,signed_up,u29,d29,
2025-03-14T03:18:44Z,created_project,u29,d29,
2025-03-14T03:51:09Z,opened_team_settings,u29,d29,
2025-03-14T06:50:49Z,visited,,d13,ads
2025-03-14T17:47:23Z,visited,,d18,newsletter
2025-03-14T23:12:52Z,visited,,d48,ads
2025-03-14T23:15:28Z,created_project,u1,d1,
2025-03-14T23:30:07Z,signed_up,u48,d48,
2025-03-14T23:59:45Z,browsed_templates,u48,d48,
2025-03-15T06:34:49Z,visited,,d57,newsletter
2025-03-15T06:52:58Z,signed_up,u57,d57,
2025-03-15T10:28:08Z,visited,,d21,ads
2025-03-15T10:42:30Z,signed_up,u21,d21,
2025-03-15T16:32:34Z,visited,,d45,newsletter
2025-03-15T16:42:19Z,signed_up,u45,d45,
2025-03-15T17:05:07Z,created_project,u45,d45,
2025-03-16T10:41:17Z,visited,,d20,ads
2025-03-16T10:55:32Z,signed_up,u20,d20,
2025-03-16T13:48:46Z,visited,,d14,ads
2025-03-16T13:56:16Z,signed_up,u14,d14,
2025-03-16T15:53:37Z,visited,,d47,ads
2025-03-16T16:00:18Z,signed_up,u47,d47,
2025-03-16T16:17:57Z,created_project,u47,d47,
2025-03-16T18:04:32Z,created_project,u21,d21,
2025-03-16T20:23:17Z,visited,,d35,ads
2025-03-16T20:24:56Z,signed_up,u35,d35,
2025-03-16T20:27:53Z,invited_friend,u1,d1,
2025-03-16T20:38:53Z,browsed_templates,u35,d35,
2025-03-16T21:22:34Z,read_docs,u35,d35,
2025-03-16T21:47:25Z,visited,,d46,ads
2025-03-16T22:06:42Z,signed_up,u46,d46,
2025-03-16T22:08:52Z,created_project,u46,d46,
2025-03-16T23:04:33Z,opened_team_settings,u46,d46,
2025-03-18T03:15:13Z,invited_friend,u47,d47,
2025-03-18T04:03:57Z,visited,,d28,newsletter
2025-03-18T04:05:22Z,signed_up,u28,d28,
2025-03-18T04:10:27Z,created_project,u28,d28,
2025-03-18T05:30:46Z,viewed_pricing,u28,d28,
2025-03-18T12:59:49Z,visited,,d7,ads
2025-03-18T13:03:43Z,signed_up,u7,d7,
2025-03-18T13:42:20Z,browsed_templates,u7,d7,
2025-03-18T23:01:48Z,invited_friend,u21,d21,
2025-03-19T10:53:50Z,visited,,d44,newsletter
2025-03-19T11:11:38Z,signed_up,u44,d44,
2025-03-19T11:16:34Z,created_project,u44,d44,
2025-03-19T12:34:14Z,opened_team_settings,u44,d44,
2025-03-20T01:55:46Z,visited,,d27,ads
2025-03-20T02:08:25Z,signed_up,u27,d27,
2025-03-20T02:26:34Z,created_project,u27,d27,
2025-03-20T03:35:49Z,opened_team_settings,u27,d27,
2025-03-20T03:52:00Z,visited,,d12,ads
2025-03-20T04:19:44Z,visited,,d8,ads
2025-03-20T04:28:34Z,signed_up,u8,d8,
2025-03-20T04:57:49Z,visited,,d10,ads
2025-03-20T05:05:35Z,signed_up,u10,d10,
2025-03-20T05:08:00Z,browsed_templates,u8,d8,
2025-03-20T05:12:31Z,browsed_templates,u10,d10,
2025-03-21T07:50:56Z,visited,,d37,ads
2025-03-21T07:53:10Z,signed_up,u37,d37,
2025-03-21T09:35:26Z,visited,,d11,ads
2025-03-21T21:56:54Z,visited,,d36,ads
2025-03-21T22:01:50Z,signed_up,u36,d36,
2025-03-21T22:14:42Z,created_project,u19,d19,
2025-03-21T22:25:20Z,created_project,u36,d36,
2025-03-21T22:27:48Z,viewed_pricing,u36,d36,
2025-03-21T23:31:12Z,opened_team_settings,u36,d36,
2025-03-22T05:56:33Z,visited,,d2,ads
2025-03-22T13:31:20Z,visited,,d32,ads
2025-03-22T13:45:27Z,signed_up,u32,d32,
2025-03-22T13:58:15Z,created_project,u32,d32,
2025-03-22T15:39:07Z,visited,,d4,newsletter
2025-03-22T15:53:38Z,signed_up,u4,d4,
2025-03-22T19:03:43Z,created_project,u37,d37,
2025-03-22T20:28:36Z,opened_team_settings,u37,d37,
2025-03-23T04:30:04Z,visited,,d5,newsletter
2025-03-23T04:46:23Z,visited,,d55,ads
2025-03-23T04:51:41Z,signed_up,u55,d55,
2025-03-23T05:15:07Z,created_project,u55,d55,
2025-03-23T13:10:14Z,visited,,d9,ads
2025-03-23T13:11:48Z,signed_up,u9,d9,
2025-03-23T13:27:07Z,browsed_templates,u9,d9,
2025-03-23T14:24:55Z,visited,,d33,ads
2025-03-23T14:35:21Z,signed_up,u33,d33,
2025-03-23T14:50:57Z,read_docs,u33,d33,
2025-03-23T15:08:31Z,browsed_templates,u33,d33,
2025-03-23T17:42:38Z,visited,,d16,newsletter
2025-03-23T17:47:03Z,signed_up,u16,d16,
2025-03-23T17:56:19Z,created_project,u16,d16,
2025-03-23T23:13:21Z,visited,,d52,newsletter
2025-03-23T23:21:48Z,signed_up,u52,d52,
2025-03-23T23:42:19Z,created_project,u52,d52,
