# jobring
A fixed byte ring of jobs that workers acknowledge in any order, with timed redelivery and relocation of stragglers that block free space.
